// Text selection for programs that draw their own documents.

pub module

import ./blocks
import ./geometry

pub type Point = geometry.Point
pub type Rect = geometry.Rect

pub type Block = blocks.Block
pub type Frame = blocks.Frame
pub type Line = blocks.Line
pub type LineEnding = blocks.LineEnding
pub type Direction = blocks.Direction
pub type Character = blocks.Character
