expect Settings {}.problem() is none
expect Settings { margin: 13 }.problem() == :margin
expect Settings { min_margin: 4 }.problem() == :margin
expect Settings { margin: 0 }.problem() == :min_margin_sum
expect Settings { min_margin_sum: 0 }.problem() == :min_margin_sum
expect Settings { min_margin_sum: 6 }.problem() is none
expect Settings { min_margin_sum: 7 }.problem() == :min_margin_sum
expect Settings { wait: 5s }.problem() == :wait
expect Settings { min_wait: 2s }.problem() == :wait
expect Settings { min_wait: -1s }.problem() == :wait
expect Settings { margin_step: -1 }.problem() == :step
expect Settings { wait_step: -1ms }.problem() == :step
expect Settings { margin_step: 0, wait_step: 0s }.problem() is none
expect Settings { reading_lifetime: 0s }.problem() == :period
expect Settings { judging_window: 0s }.problem() == :period
expect Settings { retry_pause: -1us }.problem() == :retry_pause
expect Settings { retry_pause: 0s }.problem() is none
expect Settings { usable_quality: 41, weak_quality: 40 }.problem() == :levels
expect Settings { weak_quality: 71, good_quality: 70 }.problem() == :levels
expect Settings { usable_quality: 71, good_quality: 70 }.problem() == :levels
expect Settings { usable_quality: 40, weak_quality: 40, good_quality: 40 }.problem() is none
expect Settings { weak_quality: 40 }.problem() is none
expect Settings { rescue_margin: 0 }.problem() == :rescue_margin
expect Settings { rescue_margin: 1 }.problem() is none
expect Settings { rescue_interval: -1ms }.problem() == :rescue_interval
expect Settings { rescue_interval: 0s }.problem() is none
expect "{BadSettings.margin}" == "margin must be between min_margin and max_margin"
