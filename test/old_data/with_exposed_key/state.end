
2068449807 12171 20 2 4041
