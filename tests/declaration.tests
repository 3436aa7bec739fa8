import ./helpers { parsed }

test "a document can begin with an XML declaration" {
  settings = each(
    `version="1.0"`,
    `version='1.1' `,
    `version="1.0" standalone='no'`,
    "\r\nversion = '1.0'\tencoding='utf-8' standalone=\"yes\" ",
  )

  expect parsed("<?xml {settings}?>\n<a/>") == "<a></a>"
}

test "the declaration has to come first, and only once" {
  refusal = "'<?xml' can only be at the very start, in lower case"
  expect parsed(" <?xml version='1.0'?><a/>") == "!line 1, column 2: {refusal}"
  expect parsed("<?xml version='1.0'?><?xml version='1.0'?>") == "!line 1, column 22: {refusal}"
}

test parsed {
  "<?xml?><a/>"                           => "!line 1, column 6: expected a version"
  "<?xml encoding='UTF-8'?>"              => "!line 1, column 6: expected a version"
  "<?xml version=''?>"                    => "!line 1, column 16: expected a value"
  "<?xml version='2.0'?>"                 => "!line 1, column 16: expected version 1.0"
  "<?xml version='1.'?>"                  => "!line 1, column 16: expected version 1.0"
  "<?xml version='1.0?>"                  => "!line 1, column 19: expected a closing quote"
  "<?xml version='1.0'"                   => "!line 1, column 20: the document ends too soon"
  "<?xml version='1.0'encoding='UTF-8'?>" => "!line 1, column 20: expected '?>'"
  "<?xml version='1.0' encoding='8'?>"    => "!line 1, column 31: expected the name of an encoding"
  "<?xml version='1.0' encoding='Big5'?>" => "!line 1, column 31: the encoding Big5 isn't supported"
  "<?xml version='1.0' standalone='1'?>"  => "!line 1, column 33: expected 'yes' or 'no'"
  "<?xml version='1.0' standalone='no' encoding='UTF-8'?>" => "!line 1, column 37: expected '?>'"
}
