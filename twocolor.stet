// Fits full-color animation to a screen with one bit per pixel and two colors per cell.

pub module

import ./machine

pub type Side = machine.Side

pub type CellCount = machine.CellCount

pub type Machine = machine.Machine
pub type BadMachine = machine.BadMachine
