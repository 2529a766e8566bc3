import ./change_pay
import ./samples { posted, sample, version }

test "a whole day's shift that's added after it began" {
  given =
    sample([posted(""), input.Version { ..version("10 08:00", "ann 10 07:00-07:00"), id: "late" }])
  expect text(change_pay.calculate(given)) == """
    ann: 576.00
      #1  late  addition  2027-03-10 07:00-2027-03-11 07:00  paid
      for #1  576.00  added  24h at 40%  no notice  2027-03-10 07:00-2027-03-11 07:00

    Total: 576.00

    """
}

test "a rate shows two decimals, or more if it needs them" {
  rates: List<Rate> = [0, 40, 100, 41.1, 41.25, 41.125, 41.1275, 0.0001]
  expect rates.map(rate_text).join(" ") == "0.00 40.00 100.00 41.10 41.25 41.125 41.1275 0.0001"
}

test "a payment names its rates only if its minutes were paid at another" {
  whole = change_pay.calculate(sample([posted("ann 10 07:00-15:00"), version("10 06:00", "")]))
  top_up = Payment { ..whole.people[0].payments[0], percent_paid: 15, hourly_rate: 42 }
  expect pricing(top_up) == "50% less 15%"
  expect pricing(Payment { ..top_up, rate_paid: 40 }) == "50% of 42.00 less 15% of 40.00"
}
