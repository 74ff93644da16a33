// Collects what the quick path prints, from whichever core it comes.
pub locked port Printed = Output { add, text }

pub type Output { bytes: List<u8> = [] }

pub fn Output.new() -> Output { Output {} }

pub fn Output.add(edit self, rows: [u8]) { @bytes.extend(rows) }

pub fn Output.text(self) -> Text { @bytes.utf8_lossy() }
