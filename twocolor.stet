// Fits full-color animation to a screen with one bit per pixel and two colors per cell.

pub module

import ./animator
import ./frame
import ./machine
import ./palette
import ./panel
import ./sprite
import ./video
import ./backlog

pub type Allowance = backlog.Allowance

pub type Machine = machine.Machine
pub type BadMachine = machine.BadMachine
pub type Side = machine.Side
pub type CellCount = machine.CellCount

pub type Color = palette.Color
pub type ColorIndex = palette.ColorIndex
pub type Palette = palette.Palette
pub type BadPalette = palette.BadPalette

pub type Frame = frame.Frame
pub type BadFrame = frame.BadFrame

pub type Sprite = sprite.Sprite
pub type BadSprite = sprite.BadSprite
pub type BadCut = sprite.BadCut

pub type Animator = animator.Animator
pub type Step = animator.Step
pub type SmallAllowance = animator.SmallAllowance
pub type WrongSize = animator.WrongSize
pub type BadPanel = panel.BadPanel

pub type VideoUnit = video.VideoUnit
pub type Write = video.Write
pub type BadWrite = video.BadWrite
pub type Picture = video.Picture

pub fn rgb(red: u8, green: u8, blue: u8) -> Color {
  claim result == red * 0x1_0000 + green * 0x100 + blue

  palette.rgb(red, green, blue)
}
