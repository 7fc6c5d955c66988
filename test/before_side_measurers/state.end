
2937734844 6345 18 2 2750
