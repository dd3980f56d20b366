// Which spellings count as the same name.
import server/scenarios { read_file }
import ./helpers { expect_refused, printed_plan, with_term }

test "Turkish names match in another case" with scenarios {
  term = """
    gaps 2 days

    topic Renk | 10 min | after IŞIK | after iklim
    topic Işık | 20 min
    topic İklim | 20 min

    test Sınav | 2027-01-15 | 30 min | covers İKLİM

    lesson 2027-01-11 | 20 min | taught
      new ışık | 20 min
    lesson 2027-01-13 | 50 min
      review Işık | 5 min
      new İklim | 20 min
      new Renk | 10 min
    lesson 2027-01-15 | 50 min
      sit SINAV | 30 min
      review İklim | 5 min
      review Renk | 5 min

    """
  with_term(term, () => {
    expect printed_plan() == """
      Mon 2027-01-11  (taught, 20 of 20 min)
         20 min  new       Işık
      Wed 2027-01-13  (35 of 50 min)
          5 min  review 1  Işık (after 2 days)
         20 min  new       İklim
         10 min  new       Renk
      Fri 2027-01-15  (40 of 50 min)
         30 min  test      Sınav
          5 min  review 1  İklim (after 2 days)
          5 min  review 1  Renk (after 2 days)

      Nothing moved.

      Everything fits.

      """
    expect read_file("term.txt") == term.replace("sit SINAV", "sit Sınav")
  })
}

test "a Turkish topic that's listed again in capitals is refused" with scenarios {
  term = """
    topic Işık | 20 min
    topic IŞIK | 20 min

    lesson 2027-01-11 | 50 min

    """
  with_term(term, () => expect_refused("term.txt:2: there's already a topic \"IŞIK\""))
}
