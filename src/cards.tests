expect seconds(3) == "0.03 s" and seconds(6150) == "61.50 s"
expect describe_margin(4) == "0.04 s before" and describe_margin(-104) == "1.04 s after"
expect describe_margin(0) == "at the touch" and describe_margin(none) == "unknown"
