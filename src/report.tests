import ./samples { english_and_german, message, write_new }

fn lid_catalog() -> Catalog {
  messages = [message(1, ["Lid open", none]), message(2, ["open", "offen"])]
  Catalog { bank_size: 10, languages: english_and_german(), messages }
}

test "the report accounts for every byte" {
  expect space(lid_catalog(), write_new(lid_catalog())) == """
    Language  Translated  From fallback
    en                 2              0
    de                 1              1

    Bank  Used  Free
    0        9     1
    1        6     4

    Space                     Bytes
    Strings, without sharing     29
    Shared as equal strings      -9
    Shared as endings            -5
    Free in banks                 5
    Header and index             61
    Table                        81

    """
}

test "the comparison says what the old writer needed" {
  expect agreement(lid_catalog(), :one_table(bytes: 101, banks: 4)) == """

    Checked 2 messages in 2 languages: both writers' tables return the same bytes.
    The old writer's table takes 101 bytes, with 4 banks.

    """
  expect agreement(lid_catalog(), :several_tables(3)).ends_with("written in 3 parts.\n")
}
