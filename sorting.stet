// Finds the order that would sort a list of numbers.

import sorted/numbers

// A key and its index can share one Int, if both are below this.
const packing = 1 << 31

// Returns the keys' indexes, from the lowest key to the highest. Equal keys keep their order.
internal fn sorted_indexes(take keys: List<Int>, highest: Int) -> List<Int> {
  proved require every key in keys { 0 <= key <= highest }
  claim is_sorting_of(result, old keys)

  if highest >= packing or keys.size > packing {
    var indexes = List.filled_by(keys.size, index => index)
    indexes.sort_by_int(index => keys[index])
    return indexes
  }

  // Bare numbers can be sorted in place, with vector instructions.
  spec original = keys
  for index in 0..keys.size { keys[index] = keys[index] * packing + index }

  spec packed = keys
  numbers.sort_ints(edit keys)
  spec sorted = keys

  // Each number still holds a key and its index, and no two are the same.
  proof permutation_all(
    sorted,
    packed,
    key => 0 <= key and key % packing < original.size and key / packing == original[key % packing],
  )
  proof permutation_distinct(sorted, packed, key => key)
  prove every j in 0..sorted.size {
    every i in 0..j { sorted[i] < sorted[j] }
  }

  for index in 0..keys.size { keys[index] %= packing }

  keys
}

pub spec fn is_sorting_of(indexes: [Int], keys: [Int]) -> Bool {
  indexes.size == keys.size
    and (every index in indexes { 0 <= index < keys.size })
    and every j in 0..indexes.size {
      every i in 0..j {
        (keys[indexes[i]], indexes[i]) < (keys[indexes[j]], indexes[j])
      }
    }
}

test "keys are sorted the same way whether or not they can be packed" (small: List<u8>) {
  scale = each(1, (packing - 1) / 255, packing / 255 + 1, 1 << 50)
  keys = small.map(key => Int(key) * scale)
  expect sorted_indexes(keys, 255 * scale)
    == List.filled_by(keys.size, i => i).sorted_by(i => keys[i])
}
