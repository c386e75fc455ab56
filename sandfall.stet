// Destructible worlds of sand, water, oil and fire for games.

pub module

import ./engine/files
import ./engine/grid
import ./engine/lines
import ./engine/materials
import ./engine/replay
import ./engine/session
import ./engine/shapes
import ./engine/world

pub type World = world.World
pub type Session = session.Session
pub type Replay = replay.Replay
pub type LoadError = files.LoadError
pub type Side = grid.Side
pub type Shape = shapes.Shape
pub type Coordinate = shapes.Coordinate
pub type Length = shapes.Length
pub type Direction = lines.Direction
pub type Distance = world.Distance
pub type Strength = world.Strength

pub type Material = materials.Material
pub type Materials = materials.Materials
pub type Definition = materials.Definition
pub type State = materials.State
pub type Reaction = materials.Reaction
pub type Decay = materials.Decay
pub type Chance = materials.Chance
pub type MaterialError = materials.MaterialError

pub const max_materials = materials.max_materials
pub const air: Material = materials.air
pub const wall: Material = materials.wall
