// Text selection for programs that draw their own documents.
//
// Describe the document as Blocks, make a Selector of them, and send it each PointerEvent and each
// step from a key. It then says what to highlight, where the handles and the caret go and what to
// copy.

pub module

import ./blocks
import ./events
import ./geometry
import ./handles
import ./places
import ./selector
import ./spans
import ./steps

pub type Selector = selector.Selector
pub type Options = events.Options
pub type Distance = events.Distance
pub type BadRect = geometry.BadRect

pub type Block = blocks.Block
pub type Frame = blocks.Frame
pub type Line = blocks.Line
pub type LineEnding = blocks.LineEnding
pub type Direction = blocks.Direction
pub type Character = blocks.Character

pub type PointerEvent = events.PointerEvent
pub type Pointer = events.Pointer
pub type Action = events.Action

pub type Ends = places.Ends
pub type BadPlace = places.BadPlace
pub type Way = places.Way
pub type Stride = steps.Stride

pub type Handles = handles.Handles
pub type Handle = handles.Handle
pub type End = handles.End

pub type Point = geometry.Point
pub type Rect = geometry.Rect
pub type Span = spans.Span
