// Folds a long ordered sequence into a rectangle along a Hilbert-style path, so that consecutive
// ranges form compact regions with outlines and label spots. Start with `Layout.new`.

pub module

import ./src/captions
import ./src/curve
import ./src/geometry
import ./src/layout
import ./src/ranges
import ./src/region

pub type Range = ranges.Range
pub type Layout = layout.Layout
pub type Region = region.Region
pub type SmallRange = layout.SmallRange
pub type Curve = curve.Curve

pub type Request = captions.Request
pub type Answer = captions.Answer
pub type Caption = captions.Caption

pub type Cell = geometry.Cell
pub type Extent = geometry.Extent
pub type Point = geometry.Point
pub type Rect = geometry.Rect
pub type Span = geometry.Span

pub type BadGrid = curve.BadGrid
pub type BadSequence = layout.BadSequence
pub type BadRange = ranges.BadRange
pub type BadGap = captions.BadGap
pub type BadRequest = captions.BadRequest
