// Sorts numbered things into the groups that some links join them in. Merged corners, connected
// pieces, one-sidedness and boundaries are all found in this way.

pub type Link = (Int, Int)

// Returns, for each of the numbers below `size`, the lowest number in its group.
pub fn leaders(size: Size, links: [Link]) -> List<Int> {
  require links.all(link => 0 <= link.0 < size and 0 <= link.1 < size)

  claim is_grouping(size, links, result)

  var found = List.filled_by(size, i => Int(i))
  for link in links {
    (one, other) = (found[link.0], found[link.1])
    (kept, dropped) = (min(one, other), max(one, other))
    found = found.map(leader => if leader == dropped { kept } else { leader })
  }

  found
}

// Linked things are in one group. And things are in one group only if a chain of links joins them:
// however they're colored, if the two ends of each link match, each thing has its leader's color.
spec fn is_grouping(size: Int, links: [Link], groups: [Int]) -> Bool {
  groups.size == size
    and (every i in 0..size { 0 <= groups[i] <= i and groups[groups[i]] == groups[i] })
    and agrees_across(links, groups)
    and every colors: List<Int> {
      if colors.size == size and agrees_across(links, colors) {
        every i in 0..size { colors[groups[i]] == colors[i] }
      }
    }
}

pub spec fn agrees_across(links: [Link], values: [Int]) -> Bool {
  every link in links { values.get(link.0) == values.get(link.1) }
}

// The numbers in the group that `leader` leads, given everyone's leader.
pub fn members(groups: [Int], leader: Int) -> List<Int> {
  claim every i: Int { result.has(i) == (groups.get(i) == leader) }
  claim result.all_distinct(i => i)

  var found = List<Int>()
  for i, group in groups {
    if group == leader { found.push(i) }
  }

  found
}

// Each of these groups once, in the order that they first come in.
pub fn distinct(groups: [Int]) -> List<Int> {
  claim every group: Int { result.has(group) == groups.has(group) }
  claim result.all_distinct(group => group)

  var found = List<Int>()
  for group in groups {
    if not found.has(group) { found.push(group) }
  }

  found
}

expect leaders(3, []) == [0, 1, 2]
expect leaders(5, [(3, 4), (1, 2), (4, 2), (1, 1)]) == [0, 1, 1, 1, 1]
