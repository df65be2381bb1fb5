// Why a call was refused. A call that fails has changed nothing.
pub type Problem = no_space | damaged

Problem is Shown {
  fn text(self) -> Text {
    match self {
      :no_space => "the volume is full"
      :damaged => "the volume is damaged"
    }
  }
}
