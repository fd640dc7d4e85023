import ./models { Model }
import /test/sheets { page }

test "each model is drawn with all of its sheets and faces, and each seam's number twice" {
  mesh = each(Model.all).mesh()
  pattern = unfold.flatten(mesh, page)
  packed = unfold.pack(pattern, page, 2.0)
  picture = svg(packed, page)
  expect picture.count("<rect ") == packed.size
  expect picture.count("<polygon ") == mesh.faces.size
  for seam in 1..=pattern.seam_count { expect picture.count(">{seam}</text>") == 2 }
}

test "the house has only ridges, and the star has valleys too" {
  expect unfold.flatten(Model.house.mesh(), page).pieces[0].folds
    .all(fold => fold.bend.direction is :ridge)
  expect svg(unfold.pack(unfold.flatten(Model.star.mesh(), page), page), page).contains("#2060c0")
}
