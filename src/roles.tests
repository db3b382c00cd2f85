import ./examples { places, stay }

test "a place covers whole names only" {
  expect role_of_path(places(), "/bbs") == :data
  expect role_of_path(places(), "/bbs/general/1.msg") == :data
  expect role_of_path(places(), "/bbs2/1.msg") is none
  expect role_of_path(places(), "/bbs/error.log.msg") == :data
  expect role_of_path([Place { path: "/", role: :data }], "/a") == :data
}

test "the narrowest place decides, in whatever order they're given, and data wins a tie" {
  var given: List<Place> = [
    Place { path: "/a", role: :log },
    Place { path: "/a/b", role: :data },
    Place { path: "/a/b", role: :log },
    Place { path: "/a/b/c", role: :log },
  ]

  if each(false, true) { given.reverse() }
  expect role_of_path(given, "/a/x") == :log
  expect role_of_path(given, "/a/b/x") == :data
  expect role_of_path(given, "/a/b/c") == :log
}

test "a renamed file keeps the first role that it had" {
  expect role_of(places(), stay(1, ["/bbs/error.log", "/bbs/error.log.1"])) == :log
  expect role_of(places(), stay(1, ["/bbs/1.msg", "/var/log/saved"])) == :data
  expect role_of(places(), stay(1, ["/tmp/draft", "/bbs/1.msg"])) == :data
  expect role_of(places(), stay(1, [])) is none
}

test "a named pipe among the data isn't data" {
  var pipe = stay(1, ["/bbs/chat"])
  pipe.occupant.kind = :pipe
  expect role_of(places(), pipe) is none
}
