import ./sheet { Patch }

const no_wax = Picture { patch: Patch {}, numbers: [] }

// The numbers of the keepsakes from left to right, once these people's letters have been sent.
fn row_after(owners: [Person]) -> List<Int> {
  var post = Post.new()
  for owner in owners { post.send(no_wax, owner) }
  post.kept.sorted_by(keepsake => keepsake.place).map(keepsake => keepsake.letter.number)
}

fn letters(count: Size, owner: Person) -> List<Person> { List.filled(count, owner) }

test "two of the visitor's keepsakes outlast seven of the writer's" {
  expect row_after(letters(2, :visitor) + letters(7, :writer)) == [0, 1, 6, 7, 8, 5]
}

test "six of the visitor's leave no room for the writer's, and a seventh replaces their first" {
  expect row_after(letters(6, :visitor) + [:writer]) == [0, 1, 2, 3, 4, 5]
  expect row_after(letters(6, :visitor) + [:writer, :visitor]) == [7, 1, 2, 3, 4, 5]
}

test "a letter that isn't kept still slides off the desk" {
  var post = Post.new()
  for owner in letters(6, :visitor) + [:writer] { post.send(no_wax, owner) }
  expect post.leaving?.number == 6 and post.progress() == 0
  for _ in 0..sliding_steps { post.step() }
  expect post.leaving is none and post.progress() == 1
}

test "the keepsakes agree with a plain row of six" (owners: [Person; 20]) {
  var row = List<Int>()
  for number, owner in owners {
    gives_way = row.filter(kept => owners[kept] == :writer).min()
      else (if owner == :visitor { row.min() else -1 } else { -1 })
    if row.size < 6 {
      row.push(number)
    } else if row.find(gives_way) is some(at) {
      row[at] = number
    }

    expect row_after(owners[..number + 1]) == row
  }
}
