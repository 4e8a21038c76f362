fn sample() -> Sites {
  Sites { site: "https://old.example/App/", old_path: "t/", new: "https://new.example/t/" }
}

test "an old address starts with the site, by either scheme and with the host in any capitals" {
  expect sample().is_old(each("https://old.example/App/", "HTTP://OLD.example/App/a?b"))
  expect not sample().is_old(
    each(
      "https://old.example/App",
      "https://old.example/app/",
      "https://old.example.org/App/",
      "https://old.example:8443/App/",
      "ftp://old.example/App/",
      "https://a.example/https://old.example/App/",
    )
  )
}

test "a ticket link may end with a slash and a tail, and with nothing else" {
  start = "https://old.example/App/"
  link = "{start}t/12{each("", "/")}{each("", "?", "#c/3", "?a=/#b")}"
  expect sample().ticket(link, is_bare: false) == 12
  is_bare = each(false, true)
  page = each("t/", "t/0", "t/012", "t/+1", "t/1a", "t/1_0", "t/1//", "t/1/a", "t/1&a", "T/1", "1")
  expect sample().ticket("{start}{page}", is_bare) is none
  expect sample().ticket("{start}t/99999999999999999999", is_bare) is none
}

test "a bare ticket link's tail has to be plain" {
  link = "https://old.example/App/t/12{each("", "/")}"
  expect sample().ticket("{link}{each("", "#", "?aZ=09&b=%+_-.:#?-.")}", is_bare: true) == 12
  tail = each("#c/3", "?a,b", "#c's", "#é", "#a..b", "?a--")
  expect sample().ticket("{link}{tail}", is_bare: true) is none
}

test "the number may be in a query, or follow the site itself" {
  old_path = each("", "show.cgi?id=", "#/issue/")
  link = "https://old.example/App/{old_path}7#c1"
  expect Sites { ..sample(), old_path }.ticket(link, is_bare: each(false, true)) == 7
}

test "the new tracker may share the old one's host" {
  expect Sites { ..sample(), new: "https://old.example/Next/" }.mistake() is none
}
