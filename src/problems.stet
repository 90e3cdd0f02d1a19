// Mistakes in the export, any one of which stops the conversion.

pub data Problem { line: Int, message: Text }

// A step that can find several problems fails with all of them, so they can be mended in one go.
pub data Problems { found: List<Problem> }
