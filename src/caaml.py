"""Finds the elements of a CAAML 6 snow profile, for caaml.stet."""
from xml.etree import ElementTree

from stet import BadProfile, LayerRecord, Measure, Profile, TestRecord

NAMESPACE_PREFIX = "{http://caaml.org/Schemas/SnowProfileIACS/v6."


class NoDoctypeBuilder(ElementTree.TreeBuilder):
    """CAAML has no use for a DOCTYPE, whose entities can blow a small file up into a huge one."""

    def doctype(self, name, pubid, system):
        raise BadProfile("a CAAML file can't have a DOCTYPE")


def local_name(element):
    return element.tag.rpartition("}")[2]


def namespace(element):
    return element.tag.rpartition("}")[0].removeprefix("{")


def fill_in_namespaces(root):
    """Gives an element with none its parent's, since a forgotten prefix mustn't hide anything."""
    for parent in root.iter():
        for child in parent:
            if not namespace(child):
                child.tag = "{" + namespace(parent) + "}" + child.tag


def find_all(element, path):
    """Follows a path whose steps are all in the element's own namespace."""
    return element.findall(path, {"": namespace(element)})


def find(element, path):
    """Refuses a repeat at any step, since picking one would silently drop the other."""
    parent = path.rpartition("/")[0]
    if parent and find(element, parent) is None:
        return None
    found = find_all(element, path)
    if len(found) > 1:
        raise BadProfile(f"a {local_name(element)} has more than one {path}")
    return found[0] if found else None


def text(element, path):
    found = find(element, path)
    if found is None:
        return None
    return "".join(found.itertext()).strip() or None


def measure(element, path):
    number = text(element, path)
    if number is None:
        return None
    return Measure(number, find(element, path).get("uom", "cm"))


def read_layer(layer):
    return LayerRecord(
        depth_top=measure(layer, "depthTop"),
        thickness=measure(layer, "thickness"),
        primary_grain=text(layer, "grainFormPrimary"),
        secondary_grain=text(layer, "grainFormSecondary"),
        hardness=text(layer, "hardness"),
        hardness_top=text(layer, "hardnessTop"),
        hardness_bottom=text(layer, "hardnessBottom"),
        concern=text(layer, "layerOfConcern"),
        comment=text(layer, "metaData/comment"),
    )


def is_test(element):
    return element.tag.startswith(NAMESPACE_PREFIX) and element.tag.endswith("Test")


def read_test(test):
    return TestRecord(
        element=local_name(test),
        has_no_failure=find(test, "noFailure") is not None,
        depth_top=measure(test, "failedOn/Layer/depthTop"),
        score=text(test, "failedOn/Results/testScore"),
        character=text(test, "failedOn/Results/fractureCharacter"),
        release=text(test, "failedOn/Results/releaseType"),
        propagation=text(test, "failedOn/Results/fracturePropagation"),
        cut_length=measure(test, "failedOn/Results/cutLength"),
        column_length=measure(test, "failedOn/Results/columnLength"),
    )


def read_root(document):
    try:
        root = ElementTree.fromstring(document, ElementTree.XMLParser(target=NoDoctypeBuilder()))
    except (ElementTree.ParseError, LookupError, ValueError) as error:
        # The last two are for an encoding that Python doesn't know, or that expat can't use.
        raise BadProfile(f"it isn't readable XML: {error}") from error
    if not root.tag.startswith(NAMESPACE_PREFIX) or local_name(root) != "SnowProfile":
        raise BadProfile("it isn't a CAAML 6 SnowProfile")
    fill_in_namespaces(root)
    return root


def parse(document):
    root = read_root(document)
    results = find(root, "snowProfileResultsOf/SnowProfileMeasurements")
    if results is None:
        raise BadProfile("SnowProfileMeasurements is missing")
    return Profile(
        site=text(root, "locRef/name"),
        time=text(root, "timeRef/recordTime/TimeInstant/timePosition"),
        direction=results.get("dir"),
        snow_height=measure(results, "snowPackCond/hS/Components/height"),
        layers=[read_layer(layer) for layer in find_all(results, "stratProfile/Layer")],
        tests=[read_test(test) for test in find_all(results, "stbTests/*") if is_test(test)],
    )
