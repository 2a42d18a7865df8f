// What the command says for groups, parts and summaries.
import server/scenarios
import /src/main { expect_reading }

with scenarios

test "a group is said only where the operators would bind differently without it" {
  expect_reading(
    "1 -w -d full",
    [
      "(a + b) * c",
      "a + (b * c)",
      "a - (b - c)",
      "((a - b)) - c",
      "(-a) ** b",
      "f(x) + 1",
      "f(x + 1)",
    ],
    [
      "here, group a plus b end group times c.",
      "a plus b times c.",
      "a minus group b minus c.",
      "a minus b minus c.",
      "group negative a end group power b.",
      "f of x end call plus 1.",
      "f of x plus 1.",
    ],
  )
}

test "a long statement names a part, or goes on in another phrase" {
  expect_reading(
    "1",
    ["x = f(a+b+c) + g(a+b+c) + d", "a+b+c+d+e+f+g+h+i+j+k+l"],
    [
      "1:1-1:28\there, x gets part 1 plus g of a plus b plus c end call plus d.",
      "1:5-1:13\twhere part 1 is f of a plus b plus c.",
      "2:1-2:20\ta plus b plus c plus d plus e plus f plus g plus h plus i plus j.",
      "2:20-2:24\tcontinuing plus k plus l.",
    ],
  )
}

test "the branches before the cursor's are summarized apart from the first block" {
  expect_reading(
    "8:8 -r 0",
    ["if a:", "    b", "elif c:", "    d", "elif e:", "    f", "else:", "    é; h", "i"],
    [
      "1:1-1:6\tif a.",
      "2:5-2:6\t1 statement left out.",
      "3:1-6:6\t4 statements left out, in 2 branches.",
      "7:1-7:6\telse.",
      "8:5-8:6\té.",
      "8:8-8:9\there, h.",
      "1:1-8:9\tend if.",
      "9:1-9:2\t1 statement left out.",
    ],
  )
}
