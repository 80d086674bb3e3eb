import ./samples { edition_of, english_and_german, message, whole_edition, write_new }

fn lid_catalog() -> Catalog {
  messages = [message(1, ["Lid open", none]), message(2, ["open", "offen"])]
  Catalog { bank_size: 10, languages: english_and_german(), messages }
}

fn lid_edition() -> Edition { whole_edition(lid_catalog()) }

test "the report accounts for every byte" {
  expect space(lid_catalog(), lid_edition(), write_new(lid_catalog())) == """
    Language  Translated  From fallback
    en                 2              0
    de                 1              1

    Bank  Used  Free
    0        9     1
    1        6     4

    Space                     Bytes
    Strings, without sharing     29
    Shared as equal strings      -9
    Shared as endings            -5
    Free in banks                 5
    Header and index             61
    Table                        81

    """
}

test "the comparison says what the old writer needed" {
  expect agreement(lid_catalog(), lid_edition(), :one_table(bytes: 101, banks: 4)) == """

    Checked 2 messages in 2 languages: both writers' tables return the same bytes.
    The old writer's table takes 101 bytes, with 4 banks.

    """
  expect agreement(lid_catalog(), lid_edition(), :several_tables(3))
    .ends_with("written in 3 parts.\n")
}

test "an edition's report has a heading, and counts only its languages' own texts" {
  alps = edition_of([1], 9, max_banks: 8)
  expect space(lid_catalog(), alps, string_table.write(lid_catalog(), alps)).starts_with("""
    Edition alps (banks: 2 of 8)

    Language  Translated  From fallback
    de                 1              1

    Bank  Used  Free
    0        9     0
    1        6     3

    """)
}
