# Counting words

We'll write a program that counts the words in a text. To begin, create `count.py`:

```python
import sys

def count(text):
    return len(text.split())

print(count(sys.stdin.read()))
```

Try it:

```sh
echo "to be or not to be" | python3 count.py
```

# The commonest words

A total doesn't say much, so let's count each word. In `count.py`, after:

```python
import sys
```

add:

```python
from collections import Counter
```

Then, in `count.py`, replace:

```python
    return len(text.split())
```

with:

```python
    words = Counter(text.split())
    return words.most_common(3)
```

# Ignoring filler

Some words are in every text. Create `filler.py`:

```python
FILLER = {"a", "or", "the", "to"}
```

In `count.py`, after:

```python
from collections import Counter
```

add:

```python
from filler import FILLER
```

Finally, in `count.py`, replace:

```python
Counter(text.split())
```

with:

```python
Counter(word for word in text.split() if word not in FILLER)
```
