// The words that C reserves. cpp_names.stet builds on these, and repeats none of them.
//
// `macros` and `globals` have what the preamble brings in with gcc 12 and glibc, apart from names
// that begin with an underscore. To renew them for another preamble, compiler or library, run
// `stet run test/reserved_words.stet`, and add the words that it prints to the lists that it names.
// Remove none, since that would rename a user's type.

import ../passes/naming/names { builtin_names }
import ../target { Builtin, Naming, naming }

// A case that holds nothing is only written as part of a tag, where a macro does no harm.
pub const reserved_for_cases = "{keywords} {lowercase_macros}"
pub const reserved_for_fields = "{reserved_for_cases} {macros}"
pub const reserved_for_types = "{reserved_for_fields} {globals} {common_names} {stricter_in_cpp}"

// This leaves out the builtins' names, since a type that meets one gets a number.
pub fn type_naming(reserved: Str, builtins: Map<Text, Builtin>) -> Naming {
  var types = naming(:pascal, reserved)
  for name in builtin_names(builtins) { _ = types.reserved.swap_remove(name) }
  types
}

// With its folder on the include path, a header would take the place of one of these. They're
// the standard ones up to C23, and the one of glibc's that the preamble needs.
pub const reserved_for_modules = """
  assert complex ctype errno fenv float inttypes iso646 limits locale math setjmp signal stdalign
  stdarg stdatomic stdbit stdbool stdckdint stddef stdint stdio stdlib stdnoreturn string tgmath
  threads time uchar wchar wctype
  features
  """

const keywords = """
  alignas alignof asm auto bool break case char const constexpr continue default do double else enum
  extern false float for goto if inline int long nullptr register restrict return short signed
  sizeof static static_assert struct switch thread_local true typedef typeof typeof_unqual union
  unsigned void volatile while _Alignas _Alignof _Atomic _BitInt _Bool _Complex _Decimal128
  _Decimal32 _Decimal64 _Generic _Imaginary _Noreturn _Pragma _Static_assert _Thread_local
  """

// These come from the compiler, or from headers that most programs include.
const lowercase_macros = "errno linux stderr stdin stdout unix"
const common_names = "FILE INFINITY NAN"

// C++ reserves these for members too, as macros of its preamble and as a keyword.
pub const stricter_in_cpp = "BUFSIZ EOF wchar_t"

// A macro does no harm if it takes arguments, or stands for itself.
pub const macros = """
  INT16_MAX INT16_MIN INT16_WIDTH INT32_MAX INT32_MIN INT32_WIDTH INT64_MAX INT64_MIN INT64_WIDTH
  INT8_MAX INT8_MIN INT8_WIDTH INTMAX_MAX INTMAX_MIN INTMAX_WIDTH INTPTR_MAX INTPTR_MIN INTPTR_WIDTH
  INT_FAST16_MAX INT_FAST16_MIN INT_FAST16_WIDTH INT_FAST32_MAX INT_FAST32_MIN INT_FAST32_WIDTH
  INT_FAST64_MAX INT_FAST64_MIN INT_FAST64_WIDTH INT_FAST8_MAX INT_FAST8_MIN INT_FAST8_WIDTH
  INT_LEAST16_MAX INT_LEAST16_MIN INT_LEAST16_WIDTH INT_LEAST32_MAX INT_LEAST32_MIN
  INT_LEAST32_WIDTH INT_LEAST64_MAX INT_LEAST64_MIN INT_LEAST64_WIDTH INT_LEAST8_MAX INT_LEAST8_MIN
  INT_LEAST8_WIDTH NULL PTRDIFF_MAX PTRDIFF_MIN PTRDIFF_WIDTH SIG_ATOMIC_MAX SIG_ATOMIC_MIN
  SIG_ATOMIC_WIDTH SIZE_MAX SIZE_WIDTH UINT16_MAX UINT16_WIDTH UINT32_MAX UINT32_WIDTH UINT64_MAX
  UINT64_WIDTH UINT8_MAX UINT8_WIDTH UINTMAX_MAX UINTMAX_WIDTH UINTPTR_MAX UINTPTR_WIDTH
  UINT_FAST16_MAX UINT_FAST16_WIDTH UINT_FAST32_MAX UINT_FAST32_WIDTH UINT_FAST64_MAX
  UINT_FAST64_WIDTH UINT_FAST8_MAX UINT_FAST8_WIDTH UINT_LEAST16_MAX UINT_LEAST16_WIDTH
  UINT_LEAST32_MAX UINT_LEAST32_WIDTH UINT_LEAST64_MAX UINT_LEAST64_WIDTH UINT_LEAST8_MAX
  UINT_LEAST8_WIDTH WCHAR_MAX WCHAR_MIN WCHAR_WIDTH WINT_MAX WINT_MIN WINT_WIDTH
  """

// These only get in the way of a type or a tag.
const globals = """
  int16_t int32_t int64_t int8_t int_fast16_t int_fast32_t int_fast64_t int_fast8_t int_least16_t
  int_least32_t int_least64_t int_least8_t intmax_t intptr_t max_align_t ptrdiff_t size_t uint16_t
  uint32_t uint64_t uint8_t uint_fast16_t uint_fast32_t uint_fast64_t uint_fast8_t uint_least16_t
  uint_least32_t uint_least64_t uint_least8_t uintmax_t uintptr_t
  """
