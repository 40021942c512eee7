// Small helpers for drawing on a canvas.
import browser
import math { tau }
import shading
import ../rules/grid { Point }

pub type Pen = CanvasRenderingContext2D

pub fn pen_for(canvas: HTMLCanvasElement) -> Pen {
  canvas.get_context("2d") else panic("this canvas has no other kind of context")
}

pub fn fill_oval(pen: Pen, center: Point, across: F64, down: F64, turn: F64 = 0.0) {
  pen.begin_path()
  pen.ellipse(center.x, center.y, across, down, turn, 0, tau)
  pen.fill()
}

// Draws with the origin at `center`, and with `unit` pixels to each unit.
pub fn draw_at(pen: Pen, center: Point, unit: F64, draw: fn()) {
  pen.save()
  pen.translate(center.x, center.y)
  pen.scale(unit, unit)
  draw()
  pen.restore()
}

// A number from 0 to 1 that looks random, but is the same whenever a thing is drawn again.
pub fn whim(thing: Int, aspect: Int) -> F64 { F64(shading.random(thing * 101 + aspect)) }
