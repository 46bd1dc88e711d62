import ./body

test "no limb ever leaves the picture, however the beetle is tilted" (tenths: u16) {
  for bone in bones(F64(tenths) / 10.0) { expect bone.to.dot(bone.to).sqrt() < body.reach }
}
