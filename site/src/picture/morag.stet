// Morag in her orange overalls.
import ../physics/morag { Morag }
import ../physics/space { Vector, at, mix, width }
import ./pen { Pen, ink }
import ./scenery { back_of_ice }

const skin = "#f2bf98"
const jersey = "#2b4a7a"
const overalls = "#f47b20"
const hair = "#b4492a"

// She leans after her hands, and stoops when they're low.
fn neck(morag: Morag) -> Vector {
  at(mix(1140.0, morag.center.x, 0.85), 335.0 + (morag.center.y - 420.0) * 0.45)
}

pub fn above_head(morag: Morag) -> Vector { neck(morag) - at(24.0, 134.0) }

pub fn draw_body(pen: Pen, morag: Morag, looking_at: Vector) {
  // She stands behind the counter, which hides her legs.
  pen.clipped(at(width, back_of_ice - 4.0), () => {
    pen.placed(neck(morag), 0.0, at(1.0, 1.0), () => {
      pen.figure("M-78 330L-74 50Q-70 6-20 0H20Q70 6 74 50L78 330Z", jersey)
      pen.figure("M-46 4h16l4 56h52l4-56h16v60Q52 130 79 150V330H-79V150Q-52 130-46 64Z", overalls)
      pen.figure("M-26 88h52v30q-26 18-52 0Z", "#dc6512", edge: 2.0)
      for x in [-36.0, 36.0] { pen.dot(at(x, 66.0), 5.0, "#ffe9a3") }
      gaze = (looking_at - neck(morag) + at(0.0, 50.0)).direction()
      pen.placed(
        at(0.0, -46.0),
        gaze.x * gaze.y * 0.25,
        at(1.0, 1.0),
        () => draw_head(pen, morag, gaze),
      )
    })
  })

  sheet = morag.sheet()
  for (side, hand) in [(-1.0, sheet.left), (1.0, sheet.right)] {
    shoulder = neck(morag) + at(side * 62.0, 36.0)
    elbow = shoulder.mix(hand, 0.5) + at(side * 22.0, 34.0)
    pen.tube([shoulder, elbow, hand], 32.0, jersey)
  }
}

fn draw_head(pen: Pen, morag: Morag, gaze: Vector) {
  pen.figure("M-44-18Q-68 20-54 52Q-30 56-24 36H24Q30 56 54 52Q68 20 44-18Z", hair)
  pen.oval(at(0.0, 4.0), at(44.0, 47.0), skin)
  pen.outline()
  pen.dot(at(0.0, -72.0), 13.0, "#fff4e2")
  pen.outline()
  pen.figure("M-45-22Q-42-66 0-66Q42-66 45-22Z", "#e8604c")
  pen.figure("M-48-14V-32Q0-44 48-32V-14Q0-26-48-14Z", "#fff4e2")
  for side in [-1.0, 1.0] {
    eye = at(side * 16.0, 0.0) + gaze * 3.0
    pen.dot(at(side * 28.0, 20.0), 8.0, "#ee9a84")
    pen.oval(eye, at(9.0, 10.0), "white")
    pen.dot(eye + gaze * 4.0, 4.5, ink)
  }

  pen.oval(at(gaze.x * 4.0, 15.0), at(7.0, 5.0), "#e39b72")
  mouth = match morag.task {
    :watching => "M-12 30Q0 37 12 30Q0 40-12 30Z"
    :fetching => "M-10 34Q0 30 10 33Z"
    :holding | :sending => "M-16 27H16Q14 44 0 44Q-14 44-16 27Z"
  }

  pen.figure(mouth, "#8f2b3a", edge: 2.0)
}

pub fn draw_gloves(pen: Pen, morag: Morag) {
  for hand in [morag.sheet().left, morag.sheet().right] {
    pen.oval(hand, at(19.0, 17.0), "#58b7e0")
    pen.outline()
    for x in [-6.0, 4.0] { pen.line([hand + at(x, 4.0), hand + at(x, 15.0)], 2.0, ink) }
  }
}
