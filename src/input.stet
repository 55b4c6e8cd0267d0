// A mistake in an input file, which stops the command before it checks any cable.
pub data BadLine { line: Int, message: Text }
