expect [0, 60, 360, 2880].map(time_of_day) == ["5:00 pm", "5:05 pm", "5:30 pm", "9:00 pm"]
expect [0, 6, 7, 8].map(turn_title) == ["Sweep 1 of 8", "Sweep 7 of 8", "Last sweep!", "Closed"]

expect [-0.001, -0.5, 3.0].map(angle => bearing(:near, angle))
  == ["straight ahead", "29° left", "172° right"]

expect [3.141, -3.141, 2.5, -2.5].map(angle => bearing(:far, angle))
  == ["straight ahead", "straight ahead", "37° left", "37° right"]

expect verdict(:blue, :balogun) == "Chef Tunde wins" and verdict(none, :makola) == "It's a draw"
expect next_star(0) == "A win earns a star." and next_star(6) == "Win by 12 for another star."
expect match_verdict(:orange) == "Orange wins the match"
expect last_orders(Score { orange: 0, blue: 5 }) == "Last orders: 0 to 5."
expect last_orders(Score { orange: 2, blue: 0 }) == "Last orders: 2 to 0."
expect last_orders(Score { orange: 0, blue: 0 }) == "No last orders."
