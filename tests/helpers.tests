import ../cells { Cell, ErrorCode, Integer }

pub fn number(value: F64) -> Cell { Cell.from_number(value) }
pub fn integer(value: Integer) -> Cell { Cell.pack(:integer(value)) }
pub fn boolean(value: Bool) -> Cell { Cell.from_boolean(value) }
pub fn error(code: ErrorCode) -> Cell { Cell.from_error(code) }
pub fn string() -> Cell { Cell.from_string(7) }
pub fn blank() -> Cell { Cell.blank() }
