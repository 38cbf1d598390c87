// Values promised pensions, for a program in C.

import ./src/refusal { Refusal }
import ./src/tables { Rate }

// Reads a decimal such as 0.0125 or 1.25e-2 exactly. Returns none if it isn't a number, is too
// large or would have to be rounded.
export fn read_rate(text: [u8]) -> Rate? { Rate.read(try text.utf8()) }

// Says in English what was refused and why.
export fn explain(refusal: Refusal) -> Text { refusal.text() }
