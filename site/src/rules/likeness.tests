fn by_name(a: Str, b: Str) -> Int? { Label("A", a, 1).likeness(Label("B", b, 1)) }
fn by_code(a: Str, b: Str) -> Int? { Label(a, "Tea", 1).likeness(Label(b, "Rice", 1)) }

expect by_name("Oat milk 1L", "Soy Milk, 1l") == 66
expect by_name("Red pen", "Blue pen") == 50
expect by_name("Tea 500g", "Rice 500g") is none
expect by_name("Tea 1 kg", "Rice 1 kg") is none
expect by_name("Organic green tea", "Organic brown rice") is none
expect by_name("", "") is none
expect by_code("K-4512", each("K-4521", "K-5412")) is not none
expect by_code("K-4512", each("K-4513", "K-2514", "K-5421", "K-451")) is none

// Swapped SKUs keep their rank among the lookalikes, whatever they cost.
expect Label("4512", "Red pen", 1).likeness(Label("4521", "Blue pen", each(0, 1, 900))) == 50
