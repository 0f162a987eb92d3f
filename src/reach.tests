// src/emitting.tests checks the cells that a source reaches against a slow model.
import ./samples { steady }
import ./source { Source }

test "a source that's very far off the grid still starts from the nearest cell" {
  space = Space.empty(3, 3, [])
  far = Source { ..steady, radius: 1e20 }
  expect start_of(Source { ..far, x: 1e18, y: 1.5 }.stroke(1), space) == (2, 1)
  expect start_of(Source { ..far, x: 2.5, y: -1e18 }.stroke(1), space) == (2, 0)
}
