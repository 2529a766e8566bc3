import ./change_pay
import ./samples { posted, sample, version }

test "a whole day's shift that's added after it began" {
  given =
    sample([posted(""), input.Version { ..version("10 08:00", "ann 10 07:00-07:00"), id: "late" }])
  expect text(change_pay.calculate(given)) == """
    ann: 576.00
      #1  late  addition  2027-03-10 07:00-2027-03-11 07:00  paid
      for #1  576.00  added  24h at 40%  no notice  2027-03-10 07:00-2027-03-11 07:00

    Total: 576.00

    """
}
