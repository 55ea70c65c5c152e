// A mistake in a song, and where in its text to look.
pub data Problem { offset: Size, message: Text }
