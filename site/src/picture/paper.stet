// The sheet of paper. Its back is drawn behind the fish, and its front over it.
import ../physics/paper { Paper, Sheet }
import ../physics/space { Vector, at }
import ./pen { Pen, scatter, slime_green }

// The part of the sheet between its middle line and an edge that's `drop` below that.
fn flap(sheet: Sheet, drop: F64) -> List<Vector> {
  middle = List.filled_by(17, i => sheet.point(F64(i) / 16.0))
  edge = List.filled_by(17, i => {
    share = F64(16 - i) / 16.0
    sheet.point(share)
      + at(0.0, drop * (share * (1.0 - share) * 4.0).sqrt() * (0.92 + scatter(i) * 0.16))
  })

  middle + edge
}

pub fn draw_back(pen: Pen, paper: Paper) {
  pen.shape(flap(paper.sheet, -48.0), "#d9c49a")
  pen.outline()
}

// The paper gets more creased with each catch, and has a spot for each dab that it has soaked up.
pub fn draw_front(pen: Pen, paper: Paper, dabs: Int) {
  sheet = paper.sheet
  pen.shape(flap(sheet, 38.0), "#f7ecd2")
  pen.outline()
  for crease in 0..min(paper.catches * 3, 45) {
    top = sheet.point(0.1 + scatter(crease) * 0.8)
    pen.line([top + at(0.0, 4.0), top + at(scatter(crease + 9) * 16.0 - 8.0, 20.0)], 1.3, "#b89f6c")
  }

  for dab in 0..min(dabs, 200) {
    center = sheet.point(0.14 + scatter(dab + 70) * 0.72) + at(0.0, 7.0 + scatter(dab + 300) * 17.0)
    pen.oval(center, at(4.5, 3.2), "{slime_green}b0")
  }
}
