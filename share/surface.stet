// Closed surfaces and their names. Two numbers tell any such surface from all the others: whether
// it's one-sided, and its Euler characteristic, which is corners minus edges plus faces.

pub data Surface { euler: Int, is_one_sided: Bool }

// The surfaces that a tutor can ask a student for.
pub table Target   | euler: Int | is_one_sided: Bool {
  sphere           | 2          | false
  torus            | 0          | false
  double_torus     | -2         | false
  projective_plane | 1          | true
  klein_bottle     | 0          | true
  dyck_surface     | -1         | true
}

pub fn Target.surface(self) -> Surface { Surface { euler: @euler, is_one_sided: @is_one_sided } }

// How many cross-caps a one-sided surface has, or how many handles a two-sided one has.
pub fn Surface.genus(self) -> Int {
  if @is_one_sided { 2 - @euler } else { (2 - @euler) / 2 }
}

pub fn Surface.name(self) -> Text {
  match (@is_one_sided, @genus()) {
    (false, 0) => "Sphere"
    (false, 1) => "Torus"
    (false, 2) => "Double torus"
    (false, 3) => "Triple torus"
    (false, handles) => "{handles}-handled torus"
    (true, 1) => "Projective plane"
    (true, 2) => "Klein bottle"
    (true, 3) => "Dyck's surface"
    (true, cross_caps) => "{cross_caps}-cross-cap surface"
  }
}

expect Target.all.map(target => target.surface().name())
  == ["Sphere", "Torus", "Double torus", "Projective plane", "Klein bottle", "Dyck's surface"]

expect Surface { euler: -6, is_one_sided: false }.name() == "4-handled torus"
expect Surface { euler: -2, is_one_sided: true }.name() == "4-cross-cap surface"
