// Folds a long ordered sequence into a rectangle along a Hilbert-style path, so that consecutive
// ranges form compact regions.

pub module

import ./src/curve
import ./src/geometry
import ./src/ranges

pub type Cell = geometry.Cell
pub type Point = geometry.Point
pub type Rect = geometry.Rect
pub type Span = geometry.Span
pub type Curve = curve.Curve
pub type BadGrid = curve.BadGrid
pub type Range = ranges.Range
pub type BadRange = ranges.BadRange
