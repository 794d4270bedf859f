import codec

// Saved findings rely on these. If one changes, mend the check and not its bytes here.
test "the checks are the ones that they always have been" {
  expect descriptors.map(bytes => codec.hex(bytes)) == [
    "0f0001010000000007000300000000",
    "10000101000000000800010000000000",
    "15000101000000000d000201000800010000000000",
    "1c0001010000000014000201000f0003010000000800010000000000",
    "190001010000000011000201000c0003010000000500020000",
    "1b0001010000000013000201000e00030100000007000300000000",
    "180001010000000010000201000b00030100000004000400",
    "0500020000",
    "07000300000000",
    "04000400",
    "32000101000000002a00020100250002010020000201001b000201001600"
      + "02010011000201000c0002010007000300000000",
    "2f00010100000000270002010022000201001d0002010018000201001300"
      + "0201000e00020100090002010004000400",
    "0e0001010000000006000401c0af",
    "0f0001010000000007000401e080af",
    "100001010000000008000401f08080af",
    "0f0001010000000007000401edb080",
    "100001010000000008000401f8908080",
    "0e0001010000000006000401c328",
  ]
}

test "each check has the flaw that it was made for" {
  labels = descriptors.map(bytes => descriptor.label(bytes))
  expect labels[..10].all(label => label is :misplaced)
  expect labels[10..12].all(label => label is :too_deep)
  expect labels[12..].all(label => label is :bad_utf8)
}
