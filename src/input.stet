// The failure that every reader of the technician's files shares.

// The message says what's wrong and where in the file. The caller adds the file's name.
pub data BadInput { message: Text }
