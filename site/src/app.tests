import test_tabs { css, open_tab }

test "every room is drawn" with test_tabs { expect open_tab("/").count(css("canvas")) == 12 }
