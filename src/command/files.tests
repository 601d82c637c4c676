// What's in the files that a run saves.
import codec
import sha256
import server/scenarios { read_file_bytes, run_command }
import ../main { with_tool }

fn digest_of(path: Str) -> Text {
  contents = read_file_bytes(path) else panic("{path} wasn't saved")
  codec.hex(sha256.sha256(contents))
}

// After a deliberate change to the card or the sound, take the new digests from sha256sum.
test "the card and the sound are right to the byte" with scenarios {
  (arguments, card_digest, sound_digest) = each(
    (
      "--example safe",
      "18489fcaf717d07c8fcf6b4cda1f5493aa20e2aa3309ccbabf2320329e16c7d1",
      "0deb81cdb352b4c9c5d8003de6761c4177376733d3c5903becffe9f7a1a19df6",
    ),
    (
      "'^ ^ | , / /' --basket 'water, dates'",
      "7240d66c2f71022a98f526e80493e45ba23c781ca30e2032d42138fc9007163a",
      "9264dbbc03cf2d377cc15d5873c071f55aeea0955f6d71e4db36f07442352970",
    ),
    (
      "'^^^^ ^^.. .... .... ^^^^ ^^^^ ^^^^ ^^^^' --basket bread",
      "180a0ee909261ef81d3ee8e8f279773486ab5e8e33e51ffd9de52dbdab74980d",
      "b61d3aac14ecc86c0c6828d1d9962b7659531ae093ac1553bc7083c5bb69c799",
    ),
    (
      "'^^^^ ^^.. .... .... ^^^^ ^^^^ ^^^^ ^^^^' --basket nothing --rescue",
      "0246629f1a1f650e791b8beb47cdf602dcd32a245caf2c264dbf8b424397feb6",
      "abb1ef1b2d187e6cf4c1b6d164a90a30ed354646a72aa506e11ad5ee96d4c982",
    ),
  )
  with_tool(() => {
    expect run_command(arguments).exit_code == 0
    expect digest_of("ascent/card.svg") == card_digest
    expect digest_of("ascent/sound.wav") == sound_digest
  })
}
