expect fixed(-0.00004, 4) == "0.0000" and fixed(-0.0, 2) == "0.00"
expect fixed(-0.00006, 4) == "-0.0001" and fixed(-725.5, 2) == "-725.50"
