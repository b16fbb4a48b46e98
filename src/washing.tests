fn dried(kind: Kind, moments: Int) -> Item {
  var item = Item(kind)
  for _ in 0..moments { item.pass_moment(false) }
  item
}

test "bigger washing earns more" {
  expect Kind.all.map(kind => dried(kind, 10).points) == [30, 20, 10, 10]
  expect score(wash.map(kind => dried(kind, 10))) == 110
}

test "the rain takes every point, and the item never earns again" {
  var sheet = dried(:sheet, 100)
  sheet.pass_moment(true)
  sheet.pass_moment(false)
  expect sheet.is_wet and sheet.points == 0
}

test "an armful earns nothing, and isn't safe until it's indoors" {
  var sock = dried(:sock, 7)
  sock.snatch()
  sock.pass_moment(false)
  expect sock.points == 7 and armful_height([sock, Item(:sheet)]) == 2

  var caught = copy sock, dunked = copy sock
  caught.pass_moment(true)
  dunked.drop_in_pool()
  sock.bring_in()
  sock.pass_moment(true)
  expect (caught.points, dunked.points, sock.points) == (0, 0, 7)
}
