// Carries bits as points of dense lattices, and removes noise by finding the nearest point.

pub module

import ./core/code

pub type Dimension = code.Dimension

pub type Code = code.Code
pub type CodeError = code.CodeError
