expect join_names(["Cake"]) == "Cake"
expect join_names(["Cake", "Hats", "Cups"]) == "Cake, Hats and Cups"

expect advice(:mismatch(:over(0)), :dollar).contains("a fraction of a cent more")
expect advice(:refund_too_large(250), :euro) == "Only €2.50 of the receipt is left to refund."
