import ./helpers { box, cap }
import ./outlines

fn corners_of(text: Str) -> List<Place> { outlines.parse(text)[0].corners }

const square = box(0.0, 10.0, 170.0, 190.0)
const spike = "outline\n5 160\n5 175\n5 160\n"

test "a sliver has area, and a spike has none" {
  expect has_area(corners_of(each(square, cap(89.0), "outline\n0 0\n3.2 32\n0.000001 0\n")))
  expect not has_area(corners_of(each(spike, cap(90.0), "outline\n5 5\n5 5\n5 5\n")))
}

test "rings share area if they cross or one is within the other, but not if they only touch" {
  (text, is_shared) = each<(Str, Bool)>(
    (square, true),
    (box(4.0, 6.0, 160.0, 200.0), true),
    (box(4.0, 6.0, 179.0, 181.0), true),
    (box(9.999999, 20.0, 170.0, 190.0), true),
    (box(10.0, 20.0, 170.0, 190.0), false),
    (spike, false),
  )
  (one, other) = (corners_of(square), corners_of(text))
  expect shares_area(one, [other]) == is_shared and shares_area(other, [one]) == is_shared
}

test "two of the others that overlap don't count" {
  expect not shares_area(corners_of(cap(60.0)), [corners_of(square), corners_of(square)])
}

test "a spike runs into a ring that it enters or follows, and not one that it stops at" {
  expect runs_into(corners_of(spike), corners_of(each(square, box(5.0, 9.0, 150.0, 180.0))))
  expect not runs_into(corners_of(spike), corners_of(box(0.0, 10.0, 175.0, 190.0)))
}
