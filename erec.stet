// Fits self-ending bit strings into equal slots, so that every item starts at a known place with no
// index. The method is Redmill and Kingsbury's error-resilient entropy code (EREC).

pub module

import ./bit_string

pub type Bits = bit_string.Bits
pub type Reader = bit_string.Reader
pub type OutOfBits = bit_string.OutOfBits
pub type Width = bit_string.Width
