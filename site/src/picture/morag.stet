// Morag in her orange overalls, and the paper.
import ../physics/mate { Mate }
import ../physics/paper { Paper, Sheet }
import ../physics/space { Vector, at, mix, width }
import ./pen { Pen, ink, scatter, slime_green }
import ./scenery { back_of_ice }

const skin = "#f2bf98"
const jersey = "#2b4a7a"
const overalls = "#f47b20"
const hair = "#b4492a"

// She leans after her hands, and stoops when they're low.
fn neck(mate: Mate) -> Vector {
  at(mix(1140.0, mate.center.x, 0.85), 335.0 + (mate.center.y - 420.0) * 0.45)
}

pub fn above_head(mate: Mate) -> Vector { neck(mate) - at(24.0, 134.0) }

pub fn draw_body(pen: Pen, mate: Mate, looking_at: Vector) {
  // She stands behind the counter, which hides her legs.
  pen.clipped(at(width, back_of_ice - 4.0), () => {
    pen.placed(neck(mate), 0.0, at(1.0, 1.0), () => {
      pen.figure("M-78 330L-74 50Q-70 6-20 0H20Q70 6 74 50L78 330Z", jersey)
      pen.figure("M-46 4h16l4 56h52l4-56h16v60Q52 130 79 150V330H-79V150Q-52 130-46 64Z", overalls)
      pen.figure("M-26 88h52v30q-26 18-52 0Z", "#dc6512", edge: 2.0)
      for x in [-36.0, 36.0] { pen.dot(at(x, 66.0), 5.0, "#ffe9a3") }
      gaze = (looking_at - neck(mate) + at(0.0, 50.0)).direction()
      pen.placed(
        at(0.0, -46.0),
        gaze.x * gaze.y * 0.25,
        at(1.0, 1.0),
        () => draw_head(pen, mate, gaze),
      )
    })
  })

  sheet = mate.sheet()
  for (side, hand) in [(-1.0, sheet.left), (1.0, sheet.right)] {
    shoulder = neck(mate) + at(side * 62.0, 36.0)
    elbow = shoulder.mix(hand, 0.5) + at(side * 22.0, 34.0)
    pen.tube([shoulder, elbow, hand], 32.0, jersey)
  }
}

fn draw_head(pen: Pen, mate: Mate, gaze: Vector) {
  pen.figure("M-44-18Q-68 20-54 52Q-30 56-24 36H24Q30 56 54 52Q68 20 44-18Z", hair)
  pen.oval(at(0.0, 4.0), at(44.0, 47.0), skin)
  pen.outline()
  pen.dot(at(0.0, -72.0), 13.0, "#fff4e2")
  pen.outline()
  pen.figure("M-45-22Q-42-66 0-66Q42-66 45-22Z", "#e8604c")
  pen.figure("M-48-14V-32Q0-44 48-32V-14Q0-26-48-14Z", "#fff4e2")
  for side in [-1.0, 1.0] {
    eye = at(side * 16.0, 0.0) + gaze * 3.0
    pen.dot(at(side * 28.0, 20.0), 8.0, "#ee9a84")
    pen.oval(eye, at(9.0, 10.0), "white")
    pen.dot(eye + gaze * 4.0, 4.5, ink)
  }

  pen.oval(at(gaze.x * 4.0, 15.0), at(7.0, 5.0), "#e39b72")
  mouth = match mate.task {
    :watching => "M-12 30Q0 37 12 30Q0 40-12 30Z"
    :fetching => "M-10 34Q0 30 10 33Z"
    :holding | :sending => "M-16 27H16Q14 44 0 44Q-14 44-16 27Z"
  }

  pen.figure(mouth, "#8f2b3a", edge: 2.0)
}

pub fn draw_gloves(pen: Pen, mate: Mate) {
  for hand in [mate.sheet().left, mate.sheet().right] {
    pen.oval(hand, at(19.0, 17.0), "#58b7e0")
    pen.outline()
    for x in [-6.0, 4.0] { pen.line([hand + at(x, 4.0), hand + at(x, 15.0)], 2.0, ink) }
  }
}

// The part of the sheet between its middle line and an edge that's `drop` below that.
fn flap(sheet: Sheet, drop: F64) -> List<Vector> {
  middle = List.filled_by(17, i => sheet.point(F64(i) / 16.0))
  edge = List.filled_by(17, i => {
    share = F64(16 - i) / 16.0
    sheet.point(share)
      + at(0.0, drop * (share * (1.0 - share) * 4.0).sqrt() * (0.92 + scatter(i) * 0.16))
  })

  middle + edge
}

pub fn draw_back_of_paper(pen: Pen, paper: Paper) {
  pen.shape(flap(paper.sheet, -48.0), "#d9c49a")
  pen.outline()
}

// The paper gets more creased with each catch, and has a spot for each dab that it has soaked up.
pub fn draw_front_of_paper(pen: Pen, paper: Paper, dabs: Int) {
  sheet = paper.sheet
  pen.shape(flap(sheet, 38.0), "#f7ecd2")
  pen.outline()
  for crease in 0..min(paper.catches * 3, 45) {
    top = sheet.point(0.1 + scatter(crease) * 0.8)
    pen.line([top + at(0.0, 4.0), top + at(scatter(crease + 9) * 16.0 - 8.0, 20.0)], 1.3, "#b89f6c")
  }

  for dab in 0..min(dabs, 200) {
    center = sheet.point(0.14 + scatter(dab + 70) * 0.72) + at(0.0, 7.0 + scatter(dab + 300) * 17.0)
    pen.oval(center, at(4.5, 3.2), "{slime_green}b0")
  }
}
