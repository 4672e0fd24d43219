// A mistake in the tables, figures or checks that were given, in words for whoever wrote them.

pub data Problem { message: Text }

pub Problem is Shown {
  fn text(self) -> Text { @message }
}

// Says where the mistake is, as in "check v12: …".
pub fn Problem.within(self, place: Str) -> Problem { Problem { message: "{place}: {@message}" } }
