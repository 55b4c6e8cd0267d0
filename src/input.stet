// A mistake in an input file, which stops the command before it checks any cable.
pub data BadLine { line: Int, message: Text }

// A mistake whose line isn't known yet.
pub data Mistake { message: Text }
