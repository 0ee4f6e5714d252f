// The parish that's being walked.
import ../making/parish { Parish }

pub var current = Parish(2)
