expect formula("7! !") == [Token { kind: "number", text: "7", is_fixed: true }, Token("", true)]
