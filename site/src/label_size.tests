import ../../share/board { blank_board }

test label_size {
  "a", "", false      => :large
  "a1", "", false     => :medium
  "abc", "def", false => :medium
  "WW", "MM", false   => :medium
  "WWW", "MM", false  => :small
  "WWW", "MM", true   => :medium
  "边", "边边", false => :small
  "边", "边边", true  => :large
}

expect has_few_sides(blank_board([2, 6])) and not has_few_sides(blank_board([3, 7]))
