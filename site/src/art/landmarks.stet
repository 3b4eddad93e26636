// The building that each square is named for. Each stands on the origin, about 100 units tall.
import ../rules/squares { Square }
import ./brush {
  Pen, block, brick, copper, dot, fill, gold, ink, line, oval, paper, shade, slate, stone, timber,
}

pub fn paint(pen: Pen, square: Square) {
  match square {
    :mill => mill(pen)
    :church => church(pen)
    :school => school(pen)
    :observatory => observatory(pen)
    :bakery => bakery(pen)
    :hall => hall(pen)
    :statue => statue(pen)
    :park => bandstand(pen)
    :station => station(pen)
    :market => market(pen)
    :cinema => cinema(pen)
    :lighthouse => lighthouse(pen)
  }
}

fn arch(pen: Pen, color: Str, x: F64, bottom: F64, radius: F64, height: F64) {
  fill(pen, color, "M{x - radius} {bottom}v{radius - height}a1 1 0 0 1 {2.0 * radius} 0V{bottom}z")
}

fn clock(pen: Pen, y: F64) {
  dot(pen, ink, 0, y, 8)
  dot(pen, paper, 0, y, 6.5)
  line(pen, ink, 1.2, "M0 {y - 4.5}v4.5l3 1.5")
}

fn awning(pen: Pen, color: Str, left: F64, top: F64, stripes: Int) {
  for i in 0..stripes {
    stripe = if i % 2 == 0 { color } else { paper }
    fill(pen, stripe, "M{left + 8.0 * F64(i)} {top}h8v11a1 1 0 0 1 -8 0z")
  }
}

fn mill(pen: Pen) {
  fill(pen, stone, "M-25 0l9 -62h32l9 62z")
  fill(pen, shade, "M13 0l-4 -62h7l9 62z")
  fill(pen, brick, "M-20 -61q20 -36 40 0z")
  arch(pen, timber, -2, 0, 7, 21)
  fill(pen, paper, "M7 -75l27 -27l9 9l-27 27zM7 -61l27 27l-9 9l-27 -27z")
  fill(pen, paper, "M-7 -61l-27 27l-9 -9l27 -27zM-7 -75l-27 -27l9 -9l27 27z")
  line(pen, timber, 2.5, "M-35 -103l70 70M35 -103l-70 70")
  dot(pen, ink, 0, -68, 4)
}

fn church(pen: Pen) {
  block(pen, shade, -16, -38, 62, 38)
  fill(pen, slate, "M-16 -58h54l12 21h-66z")
  block(pen, stone, -44, -68, 30, 68)
  fill(pen, slate, "M-47 -67l18 -50l18 50z")
  dot(pen, gold, -29, -118, 3)
  arch(pen, timber, -29, 0, 8, 25)
  arch(pen, ink, -29, -42, 5, 17)
  for x in [-2.0, 16.0, 34.0] { arch(pen, "#6d79b3", x, -10, 4.5, 21) }
}

fn school(pen: Pen) {
  block(pen, brick, -50, -44, 100, 44)
  fill(pen, slate, "M-55 -43l12 -20h86l12 20z")
  block(pen, stone, -9, -86, 18, 24)
  fill(pen, copper, "M-13 -85l13 -15l13 15z")
  arch(pen, gold, 0, -72, 4.5, 10)
  fill(pen, "#d4735a", "M-18 0v-50l18 -18l18 18v50z")
  clock(pen, -45)
  arch(pen, copper, 0, 0, 9, 27)
  for x in [-45.0, -32.0, 23.0, 36.0] { block(pen, paper, x, -34, 9, 20) }
}

fn observatory(pen: Pen) {
  line(pen, gold, 9, "M8 -62l30 -30")
  line(pen, timber, 3, "M35 -99l10 10")
  arch(pen, "#8494ba", 0, -38, 37, 41)
  fill(pen, ink, "M2 -79q14 14 14 41h11q-1 -30 -17 -40z")
  block(pen, stone, -38, -38, 76, 38)
  block(pen, shade, -42, -42, 84, 7, rounding: 2)
  arch(pen, slate, 0, 0, 8, 25)
  for x in [-24.0, 24.0] { dot(pen, slate, x, -20, 5) }
}

fn bakery(pen: Pen) {
  block(pen, brick, 22, -90, 10, 26)
  block(pen, "#f3cdb0", -42, -64, 84, 64)
  fill(pen, timber, "M-47 -63l14 -19h66l14 19z")
  oval(pen, "#c9853c", 0, -52, 19, 7)
  line(pen, stone, 2, "M-11 -50l4 -5M-2 -50l4 -5M7 -50l4 -5")
  block(pen, slate, -36, -30, 46, 23)
  for x in [-27.0, -13.0, 1.0] { arch(pen, gold, x, -7, 5.5, 7) }
  block(pen, timber, 18, -30, 17, 30)
  awning(pen, brick, -44, -41, 11)
}

fn hall(pen: Pen) {
  block(pen, stone, -14, -82, 28, 34)
  arch(pen, copper, 0, -81, 15, 16)
  dot(pen, gold, 0, -99, 3)
  block(pen, "#b7a37f", -50, -42, 100, 42)
  arch(pen, brick, 0, -5, 7, 26)
  for i in 0..6 { block(pen, paper, -48.5 + 18.0 * F64(i), -42, 7, 38) }
  fill(pen, paper, "M-56 -39v-5l56 -19l56 19v5z")
  fill(pen, shade, "M-36 -45l36 -12l36 12z")
  block(pen, paper, -56, -6, 112, 6)
  clock(pen, -72)
}

fn statue(pen: Pen) {
  block(pen, shade, -32, -8, 64, 8)
  block(pen, stone, -19, -36, 38, 28)
  block(pen, paper, -23, -40, 46, 6)
  block(pen, gold, -9, -27, 18, 10, rounding: 2)
  line(pen, "#35796c", 6, "M-5 -43l2 -18M6 -43l-3 -18")
  fill(pen, "#35796c", "M-12 -53l3 -24h17l3 24z")
  line(pen, "#35796c", 4.5, "M7 -74l17 -7M-8 -74l-9 8l7 5")
  line(pen, "#35796c", 2, "M24 -81l15 -17")
  dot(pen, copper, 0, -83, 6)
  fill(pen, "#35796c", "M-14 -85q14 -20 28 0z")
  line(pen, paper, 2.2, "M-2 -94v5M1 -94v2M-8 -76v4")
}

fn bandstand(pen: Pen) {
  line(pen, paper, 3.5, "M-38 -10v-42M-14 -10v-42M14 -10v-42M38 -10v-42")
  line(pen, paper, 1.6, "M-38 -24h24l-24 13M-38 -24l24 13M38 -24h-24l24 13M38 -24l-24 13")
  block(pen, brick, -44, -11, 88, 11)
  block(pen, stone, -12, -11, 24, 11)
  awning(pen, gold, -44, -60, 11)
  fill(pen, slate, "M-51 -53q38 -9 51 -34q13 25 51 34z")
  dot(pen, gold, 0, -89, 3.5)
}

fn station(pen: Pen) {
  block(pen, brick, -56, -36, 112, 36)
  block(pen, slate, -59, -42, 118, 8)
  arch(pen, "#a84a38", 0, 0, 36, 84)
  arch(pen, "#bfe0e4", 0, -32, 28, 44)
  line(pen, paper, 1.5, "M-27 -46h54M0 -33v-42M-20 -67l20 21l20 -21")
  clock(pen, -47)
  for x in [-46.0, -19.0, 0.0, 19.0, 46.0] { arch(pen, ink, x, 0, 6, 23) }
}

fn market(pen: Pen) {
  block(pen, stone, -44, -64, 88, 64)
  fill(pen, brick, "M-51 -62l51 -27l51 27z")
  line(pen, timber, 2.5, "M-43 -61v18h86v-18l-21 18l-22 -18l-22 18z")
  stall(pen, -52, copper, "#e8703a")
  stall(pen, 12, gold, "#6da544")
}

fn stall(pen: Pen, left: F64, canopy: Str, fruit: Str) {
  block(pen, slate, left + 3.0, -32, 34, 22)
  for i in 1..=4 { dot(pen, fruit, left + 8.0 * F64(i), -14, 4) }
  block(pen, timber, left + 1.0, -13, 38, 13)
  awning(pen, canopy, left, -41, 5)
}

fn cinema(pen: Pen) {
  fill(pen, "#e8a0a0", "M-46 0v-58h14v-12h16v-12h32v12h16v12h14v58z")
  line(pen, paper, 2, "M-38 -52v8M-24 -63v19M24 -63v19M38 -52v8")
  block(pen, brick, -7, -94, 14, 52, rounding: 7)
  for i in 0..5 { dot(pen, gold, 0, -86.0 + 9.0 * F64(i), 2.6) }
  block(pen, ink, -50, -41, 100, 16, rounding: 3)
  block(pen, paper, -46, -38, 92, 10)
  line(pen, brick, 3, "M-36 -33h16m7 0h26m7 0h16")
  for x in [-27.0, -8.0, 11.0] { block(pen, slate, x, -21, 16, 21) }
}

fn lighthouse(pen: Pen) {
  fill(pen, paper, "M-19 0l8 -70h22l8 70z")
  fill(pen, brick, "M-17 -17l1.6 -15h30.8l1.6 15zM-13.7 -46l1.5 -13h24.4l1.5 13z")
  block(pen, gold, -8, -85, 16, 14)
  block(pen, ink, -15, -73, 30, 4, rounding: 2)
  fill(pen, brick, "M-12 -84l12 -13l12 13z")
  arch(pen, ink, 0, 0, 5, 14)
  fill(pen, timber, "M48 -22h50l-9 11h-33z")
  fill(pen, paper, "M70 -25v-40l-20 40zM74 -25v-32l19 32z")
  line(pen, paper, 1.5, "M-92 -30q5 5 10 0q5 5 10 0M-62 -16q5 5 10 0q5 5 10 0")
}
