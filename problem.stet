// Why a call was refused. A call that's refused changes nothing.
pub type Problem = no_such_macro(name: Text) | no_such_steps(from: Int, to: Int, size: Size)

pub Problem is Shown {
  fn text(self) -> Text {
    match self {
      :no_such_macro(name) => "there's no macro named \"{name}\""
      :no_such_steps(from, to, size) => "{from}..{to} isn't a range of the macro's steps, 0..{size}"
    }
  }
}
