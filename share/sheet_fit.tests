test "ordinary text is printed at the usual size, however full its page is" {
  line = each(
    "Wycofać załogę ze strefy zagrożenia i zameldować się w bazie, gdy CO > 26 ppm.\n",
    "WYCOFAĆ ZAŁOGĘ ZE STREFY ZAGROŻENIA I ZAMELDOWAĆ SIĘ.\n",
    "Odczyt: ________________________________________________________________________\n",
    "{"─".repeat(58)}\n",
  )
  expect type_size(line.repeat(40)) == 10.5
}

test "wide characters only make the type smaller once the sheet is full" {
  line = "Ratownik: {"…".repeat(50)}\n"
  expect type_size(line.repeat(10)) == 10.5
  expect 8.0 < type_size(line.repeat(20)) < 10.5
}

test "type is legible down to 8 points" {
  expect 8.0 < type_size(form(53)) < 8.2 and is_legible(form(53))
  expect 7.7 < type_size(form(54)) < 8.0 and not is_legible(form(54))
}

fn form(dots: Int) -> Text { "Ratownik: {"…".repeat(dots)}\n".repeat(40) }
