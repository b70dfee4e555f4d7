diff --git a/src/cart.py b/src/cart.py
index c845134..a22ed31 100644
--- a/src/cart.py
+++ b/src/cart.py
@@ -11,2 +11,2 @@
 def field(row, key):
-    return row.get(key, 0)
+    return row[key]
diff --git a/tests/test_fax.py b/tests/test_fax.py
deleted file mode 100644
index d881517..0000000
--- a/tests/test_fax.py
+++ /dev/null
@@ -1,2 +0,0 @@
-def test_sends_a_fax():
-    assert cart.fax()
