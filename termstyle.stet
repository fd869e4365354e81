// Renders nested colors, emphasis and links for a described terminal.
//
// Write output as `Span`s in named roles, and give each role a style in a `Theme`. `Sheet.new` fits
// the theme to a `Terminal`, and `Sheet.render` returns the text to print. `Sheet.measure`,
// `Sheet.wrap`, `Sheet.table` and `Sheet.shorten` fit output to a width.

pub module

import ./core/abilities
import ./core/grid
import ./core/line
import ./core/marker
import ./core/shade
import ./core/sheet
import ./core/span
import ./core/style
import ./core/theme

pub type Terminal = abilities.Terminal
pub type ColorDepth = abilities.ColorDepth

pub type Theme = theme.Theme
pub type Role = theme.Role
pub type Marker = marker.Marker
pub type Style = style.Style
pub type Weight = style.Weight
pub type Color = abilities.Color
pub type Rgb = shade.Rgb

pub type Sheet = sheet.Sheet
pub type Span = span.Span
pub type Alignment = grid.Alignment

pub type RoleError = theme.RoleError
pub type Collision = sheet.Collision
pub type RolePair = theme.RolePair
pub type TooNarrow = line.TooNarrow

// The named colors. Their bright versions are `:palette(8)` to `:palette(15)`, in the same order.
pub const black: Color = :palette(0)
pub const red: Color = :palette(1)
pub const green: Color = :palette(2)
pub const yellow: Color = :palette(3)
pub const blue: Color = :palette(4)
pub const magenta: Color = :palette(5)
pub const cyan: Color = :palette(6)
pub const white: Color = :palette(7)
