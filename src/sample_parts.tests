// Gears, pulleys and belts from which the tests build small machines, laid out in whole pixels.
import ./machine { Axle, Belt, Point, Seat, WheelSize, pixel }

pub fn gear(x: Int, y: Int, size: WheelSize) -> Axle {
  Axle { center: Point { x: x * pixel, y: y * pixel }, kind: :gear, size }
}

pub fn pulley(x: Int, y: Int, size: WheelSize) -> Axle {
  Axle { ..gear(x, y, size), kind: :pulley }
}

pub fn open_belt(from: Size, to: Size) -> Belt {
  Belt {
    from: Seat { axle: from, is_front: false },
    to: Seat { axle: to, is_front: false },
    is_crossed: false,
  }
}
