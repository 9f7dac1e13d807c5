"""Checks the translations that test/compare.stet wrote, going only by their JSON."""

import json
import sys
from fractions import Fraction
from functools import partial
from urllib.parse import unquote

try:
    from jsonschema import Draft202012Validator, FormatChecker
    from jsonschema.validators import validator_for
except ImportError:
    sys.exit(77)

KEYWORDS = {
    "types": "type",
    "enums": "enum",
    "ranges": "minimum maximum",
    "exclusive_ranges": "exclusiveMinimum exclusiveMaximum",
    "multiples": "multipleOf",
    "lengths": "minLength maxLength",
    "patterns": "pattern",
    "formats": "format",
    "items": "items",
    "tuples": "prefixItems",
    "item_counts": "minItems maxItems",
    "unique_items": "uniqueItems",
    "properties": "properties",
    "required": "required",
    "additional_properties": "additionalProperties",
    "pattern_properties": "patternProperties",
    "property_names": "propertyNames",
    "property_counts": "minProperties maxProperties",
    "conjunctions": "allOf",
    "alternatives": "anyOf",
    "exclusive_alternatives": "oneOf",
    "negation": "not",
    "conditionals": "if then else",
    "references": "$ref $defs",
    "titles": "title description",
}
FEATURE_OF = {word: feature for feature, words in KEYWORDS.items() for word in words.split()}


def exact_number(text):
    number = Fraction(text)
    return int(number) if number.denominator == 1 else number


def load(text):
    """Reads JSON without rounding its numbers."""
    return json.loads(text, parse_float=exact_number)


def definition_named_by(uri):
    return unquote(uri).split("/")[-1].replace("~1", "/").replace("~0", "~")


def children(schema):
    """Yields each schema that's directly in this one, with its keyword."""
    for keyword, argument in schema.items():
        if keyword in ("properties", "patternProperties", "$defs"):
            parts = argument.values()
        elif keyword in ("allOf", "anyOf", "oneOf", "prefixItems"):
            parts = argument
        elif keyword in ("items", "additionalProperties", "propertyNames", "not", "if", "then", "else"):
            parts = [argument]
        else:
            parts = []
        for part in parts:
            yield keyword, part


def subschemas(schema):
    """Yields a schema and all those in it, apart from true and false."""
    if isinstance(schema, bool):
        return
    yield schema
    for _, part in children(schema):
        yield from subschemas(part)


def is_recursive(schema):
    definitions = {} if isinstance(schema, bool) else schema.get("$defs", {})
    waiting = {
        name: {definition_named_by(part["$ref"]) for part in subschemas(body) if "$ref" in part}
        for name, body in definitions.items()
    }
    while finished := [name for name, needs in waiting.items() if not needs & waiting.keys()]:
        for name in finished:
            del waiting[name]
    return bool(waiting)


def features_in(schema):
    used = {"recursion"} if is_recursive(schema) else set()
    if isinstance(schema, bool):
        used.add("boolean_schemas")
    for part in subschemas(schema):
        for keyword, child in children(part):
            if child is True or (child is False and keyword != "additionalProperties"):
                used.add("boolean_schemas")
        used |= {FEATURE_OF[keyword] for keyword in part}
        if "$ref" in part and part.keys() - {"$ref", "$defs"}:
            used.add("conjunctions")
        if isinstance(part.get("type"), list):
            used.add("type_lists")
    return used


def fits(value, first, count):
    if isinstance(value, str):
        return "@" in value
    if isinstance(value, bool) or not isinstance(value, (int, Fraction)):
        return True
    return isinstance(value, int) and first <= value < first + count


FORMATS = FormatChecker(["email"])
for bits in (8, 16, 32, 64):
    FORMATS.checks(f"int{bits}")(partial(fits, first=-(2 ** (bits - 1)), count=2**bits))
    FORMATS.checks(f"uint{bits}")(partial(fits, first=0, count=2**bits))


def problem_with(case):
    schemas = [load(case[name]) for name in ("original", "target", "residual")]
    for schema in schemas[1:]:
        Draft202012Validator.check_schema(schema)
    if extra := features_in(schemas[1]) - set(case["features"]):
        return f"the target schema uses {extra}"
    if case["is_exact"] and schemas[2] is not True:
        return "it's called exact, but has leftover checks"

    validators = [validator_for(s, Draft202012Validator)(s, format_checker=FORMATS) for s in schemas]
    for text, verdict in case["verdicts"]:
        original, target, residual = (v.is_valid(load(text)) for v in validators)
        if original != verdict:
            return f"our validator is wrong about {text}"
        if original != (target and residual):
            return f"the target and the residual are wrong about {text}"
    return None


with open(sys.argv[1]) as file:
    cases = json.load(file)
for case in cases:
    if problem := problem_with(case):
        sys.exit(f"{problem}\n{json.dumps(case | {'verdicts': []}, indent=1)}")

verdicts = [verdict for case in cases for _, verdict in case["verdicts"]]
exact = sum(case["is_exact"] for case in cases)
print(f"{len(cases)} translations, {exact} exact; {sum(verdicts)} of {len(verdicts)} values passed")
