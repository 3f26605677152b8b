// Finds the times that a sentence gives and the page can't read, so that the teacher can be told.
