import ./models { Model }

const a4 = Sheet { width: 190.0, height: 277.0 }

test "each model is drawn with all of its sheets and faces, and each seam's number twice" {
  mesh = each(Model.all).mesh()
  pattern = unfold.flatten(mesh, a4)
  packed = unfold.pack(pattern, a4, 2.0)
  picture = svg(packed, a4)
  expect picture.count("<rect ") == packed.size
  expect picture.count("<polygon ") == mesh.faces.size
  for seam in 1..=pattern.seam_count { expect picture.count(">{seam}</text>") == 2 }
}

test "the house has only ridges, and the star has valleys too" {
  expect unfold.flatten(Model.house.mesh(), a4).pieces[0].folds
    .all(fold => fold.bend.direction is :ridge)
  expect svg(unfold.pack(unfold.flatten(Model.star.mesh(), a4), a4), a4).contains("#2060c0")
}
